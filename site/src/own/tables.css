.name { overflow-wrap: anywhere; }
.mark { display: inline-block; padding: 0 0.45em; border: 1.5px solid; border-radius: 0.8em; color: var(--good); font-size: 0.74rem; font-weight: 700; }
.mark.tied { border-style: dashed; color: var(--bad); }
