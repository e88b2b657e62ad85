.elements { display: grid; grid-template-columns: repeat(auto-fit, minmax(10.5rem, 1fr)); gap: 1.25rem 1.75rem; padding: 0.25rem 1rem 1rem }
.breakdown { display: grid; align-content: start; gap: 0.5rem }
h3 { margin: 0; font-size: 0.95rem }
.shares { display: flex; height: 0.8rem; overflow: hidden; border-radius: 3px }

dl { display: grid; gap: 0.15rem; margin: 0; font-size: 0.85rem }
dl > div { display: flex; justify-content: space-between; gap: 0.5rem }
dt { display: flex; align-items: center; gap: 0.4rem; margin: 0; color: inherit; font-size: inherit; font-weight: inherit }
dd { margin: 0 }
.total { padding-top: 0.15rem; border-top: 1px solid var(--border); font-weight: 600 }
