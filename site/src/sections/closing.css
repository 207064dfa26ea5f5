aside { margin-top: 3.5rem; padding-top: 1.5rem; border-top: 1px solid var(--rule); color: var(--soft-ink); font: 0.88rem/1.55 var(--font-sans); }
