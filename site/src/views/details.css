h3 { font-size: 1.2rem; overflow-wrap: anywhere }
.field { display: grid; gap: 0.35rem }
.calculator { display: grid; grid-template-columns: repeat(auto-fit, minmax(7.5rem, 1fr)); gap: 0.5rem; align-items: end; padding-top: 1rem; border-top: 1px solid var(--border) }
.calculator label { font-size: 0.8rem }
.calculator input { width: 100% }
