.composer { display: flex; flex-direction: column; gap: 0.5rem; max-width: none }

input { min-height: 2.6rem }

button { flex: none }

.composer :global(select) { flex: 1; width: 0; min-width: 0; text-overflow: ellipsis }
