/* The draft is one document, though several views draw it. */
.draft { padding: 1.25rem 1rem 3rem 1.25rem; border-inline-end: 1px solid var(--border); background: var(--card) }
.draft .hint { color: var(--muted-foreground); font-size: 0.78rem; line-height: 1.35 }

.stamp {
  width: fit-content;
  padding: 0 0.45rem;
  border: 1.5px solid var(--loss);
  border-radius: 3px;
  color: var(--loss);
  font-size: 0.68rem;
  font-weight: 700;
  letter-spacing: 0.14em;
  text-transform: uppercase;
}

.draft .title {
  width: 100%;
  min-height: 0;
  margin: 0.35rem 0 0.15rem -0.25rem;
  padding: 0.1rem 0.25rem;
  border-color: transparent;
  background: none;
  box-shadow: none;
  font: 650 1.3rem/1.25 var(--font-heading);
  resize: none;
}

.draft .title:hover { border-color: var(--border) }

.part { margin-top: 1rem; padding-top: 0.75rem; border-top: 1px solid var(--border) }
.part > header { display: flex; align-items: center; justify-content: space-between }
.part > header button { color: var(--primary-text) }
.part h3 { display: flex; align-items: baseline; font-size: 1.05rem }
.part > .hint { margin: 0 0 0.35rem 2rem }
.part ol { margin: 0; padding: 0; list-style: none }

.paragraph { display: flex; align-items: baseline; margin: 0 -0.4rem; padding: 0.35rem 0.4rem; border-radius: 6px }
.paragraph-number { flex: none; min-width: 2rem; color: var(--muted-foreground); font: 600 0.8rem var(--font-sans) }
.sentence { flex: 1; min-width: 0; font: 0.95rem/1.75 var(--font-heading) }
.sentence.off { opacity: 0.55; text-decoration: line-through }
.clause { flex: 1; min-width: 0 }
.effect { margin-top: 0.15rem; color: var(--muted-foreground); font-size: 0.72rem }
.effect b { font-weight: 600 }
.window { white-space: nowrap }

.tools { display: flex; flex-direction: column; align-items: center; align-self: start; margin: 0.3rem 0 0 0.4rem }
.tools input { margin: 0; scale: 0.8 }
.tools button { color: var(--muted-foreground) }

.blank {
  display: inline-block;
  field-sizing: content;
  width: auto;
  min-width: 1.5rem;
  max-width: 100%;
  height: 1.5rem;
  min-height: 0;
  padding: 0 0.3rem;
  border: 0;
  border-bottom: 1px solid var(--primary-text);
  border-radius: 4px 4px 0 0;
  background: var(--blank);
  box-shadow: none;
  color: var(--primary-text);
  font: 600 0.85rem/1.4rem var(--font-sans);
  appearance: none;
}

input.blank { text-align: center }
select.blank { cursor: pointer }
.blank:hover { background: var(--stay) }
.blank:invalid { border-color: var(--loss); background: var(--loss-tint); color: var(--loss) }

@supports not (field-sizing: content) {
  input.blank { width: 3.6rem }
}

.rates { display: grid; grid-template-columns: repeat(4, minmax(0, 1fr)); gap: 0.4rem; margin-top: 0.15rem }
.rates label { gap: 0.1rem; color: var(--muted-foreground); font: 0.72rem var(--font-sans) }
.rates input.blank { width: 100%; text-align: start }
