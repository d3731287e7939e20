/* Left alone, the table is as wide as its columns even as cards, which puts Edit out of sight. */
.panel :global(table) { min-width: 0 }

/* Once the rows aren't cards, a title's long words need the room that the usual padding would take
   around Problem and Recordings. */
@container (width > 48rem) {
  .panel :global(tr > :nth-child(2)) { padding-inline: 0 }
  .panel :global(tr > :nth-child(7)) { padding-inline: 1.25rem 0 }
}
