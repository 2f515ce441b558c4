.outlook { --panel: #173a94; display: grid; grid-template-columns: repeat(auto-fit, minmax(min(22rem, 100%), 1fr)); overflow: hidden; border: 1px solid var(--border); border-radius: calc(var(--radius) * 1.5); background: var(--card) }
.sure_to_win, .sure_of_first { --panel: #14603a }
.eliminated { --panel: #434a58 }

.summary, .advice { display: grid; align-content: center; gap: 0.6rem; padding: 1.25rem 1.5rem }
.summary { gap: 1rem; color: white; background: linear-gradient(120deg, color-mix(in oklab, var(--panel) 70%, black), var(--panel)) }
h2 { font-size: 1.75rem; font-weight: 800; letter-spacing: -0.02em; line-height: 1.15; color: inherit }
dl { display: flex; flex-wrap: wrap; gap: 0.5rem clamp(1.25rem, 4vw, 2.5rem); margin: 0 }
dd small { display: inline }
dt, dd small { font-size: 0.85rem; font-weight: 400; color: #fffc }
dd { margin: 0; font-size: 1.9rem; font-weight: 700; line-height: 1.2 }

.needs { display: grid; gap: 0.35rem; margin: 0; padding: 0; list-style: none }
.needs li { display: flex; align-items: center; gap: 0.6rem; margin: 0 }
.needs :global(svg) { flex: none; color: var(--primary-text) }
.needs .against :global(svg) { color: var(--destructive) }
