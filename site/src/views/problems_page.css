/* Left alone, the table is as wide as its columns even as cards, which puts Edit out of sight. */
.panel :global(table) { min-width: 0 }

/* Once the rows aren't cards, a title's long words need the room that the usual padding would take
   around two columns. They're picked by their labels, since a header can't be given a class. */
@container (width > 48rem) {
  .panel :global(:is(th[aria-label="Problem"], td[data-label="Problem"])) { padding-inline: 0 }
  .panel :global(:is(th[aria-label="Recordings"], td[data-label="Recordings"])) {
    padding-inline: 1.25rem 0;
  }
}
