header { position: relative; display: flex; flex-wrap: wrap; align-items: center; gap: 0.4rem 1rem }
h1 { display: flex; align-items: center; gap: 0.6rem; font-size: 1.1rem }
img { width: 1.8rem }
input.quiet { flex: 1 1 12rem; width: auto; height: 2rem; font-size: 1.05rem }
.commands { display: flex; flex-wrap: wrap }

@media (width < 30rem) {
  .commands > :global(button:not(.icon)) { padding-inline: 0.5rem }
  .commands > :global(button:not(.icon) svg) { display: none }
}

@media print { .commands { display: none } }
