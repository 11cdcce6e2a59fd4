h2 { margin: 0; outline: none; font: 1.6rem/1.2 var(--font-heading); }
h3 { margin: 0 0 0.4rem; font: 1.15rem var(--font-heading); }
.rank { margin-bottom: 0.5rem; color: var(--sunlight); font: italic 1.05rem/1.4 var(--font-heading); }

.globes { --share: var(--sunlight); }
.stone { --share: #7a6e9c; }
.bodies { --share: #e57f8f; }
.lost { --share: #6aa9e0; }
.bar { display: flex; height: 0.6rem; overflow: hidden; border-radius: 1rem; }
.bar span { background: var(--share); }
.shares { display: grid; grid-template-columns: 1fr 1fr; margin: 0.5rem 0 0; padding: 0; }
.shares li { margin: 0; font-size: 0.85rem; list-style: inside "● "; }
.shares li::marker { color: var(--share); }

.choices { display: flex; flex-wrap: wrap; gap: 0.4rem; }
.choices :global(button) { flex: 1; }
.choices :global(.ghost) { flex-basis: 100%; }
.books { max-height: max(10rem, 100svh - 36rem); font-size: 0.8rem; }
.books :global(:is(td, th)) { height: auto; padding: 0.25rem 0.4rem; font-size: 0.8rem; white-space: nowrap; }
