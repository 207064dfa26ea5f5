.tempers { --gap: 0.25rem; }
