/* A <bdi> keeps right-to-left names from changing places. As a box, it does so even if a name has a
   stray direction mark. */
bdi { display: inline-block }

.detour {
  padding: 0.1rem 0.35rem;
  border: 1px dashed var(--trouble);
  border-radius: 6px;
  color: var(--destructive);
  line-height: normal;
}
