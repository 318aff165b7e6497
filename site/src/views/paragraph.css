.paragraph { outline: none }
.paragraph.highlighted { background: var(--highlight) }

.citation {
  display: inline;
  padding: 0 0.2rem;
  border-radius: 3px;
  color: var(--primary-text);
  font: inherit;
  font-weight: 550;
}

.citation:hover { text-decoration: underline }
.citation.highlighted { background: var(--highlight); box-shadow: 0 0 0 1px var(--caution); color: var(--caution) }
