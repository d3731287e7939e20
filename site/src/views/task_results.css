.results { display: flex; width: 100%; min-width: 7.5rem }

.unaided { white-space: nowrap }

.results span {
  border: 1px solid var(--card);
  border-radius: 5px;
  background: var(--tone-mark);
  color: #111;
  font-size: 0.8rem;
  font-weight: 700;
  line-height: 1.6rem;
  text-align: center;
}
