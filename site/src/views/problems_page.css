/* Left alone, the table is as wide as its columns even as cards, which puts Edit out of sight. */
.panel :global(table) { min-width: 0 }
