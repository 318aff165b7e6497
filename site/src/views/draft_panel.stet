// The draft, as a document whose figures can all be changed in place.
import icons { Icon }
import ./definitions { DefinitionsSection }
import ./paragraph { Numbered }
import ./sentences { Sentence }
import ../effects { Effect, effects_of }
import ../numbering { Paragraph, clauses_in, section_number }
import ../rules/clauses { Clause, Section }
import ../state
import ../words { signed_money }

table hint(section: Section) -> Str {
  :cutoffs     => "By the clocks at home. Every condition has to be met."
  :hours_away  => "In real elapsed time, whatever the clocks do."
  :rates       => "The narrowest location wins, and a blank falls to a wider one."
  :long_stays  => "The day of arrival is day 1. The latest day that’s been reached wins."
  :provisions  => "Applied last. A clause that names the item beats a general one."
  :connections => "For stops that are marked in the trip editor, in real time. Any one clause is enough."
  :side_trips  => "In real time, from leaving a city to arriving there again. The dates away count toward the stay."
  :maximums    => "The narrowest location wins, going by the last meal that’s due. The excess comes off dinner, then lunch, then breakfast, after a long stay’s share and before what’s provided."
}

live clause_effects = effects_of(state.guidance, state.trips)

pub view DraftPanel() {
  fn retitle(title: Str) { state.change(it => it.draft.title = title.trim()) }

  <section class="draft" aria-label="Draft guidance">
    <header>
      <p class="stamp">"Draft"</p>
      <textarea
        class="title"
        rows="1"
        aria-label="Title of the draft"
        placeholder="Untitled guidance"
        value={state.guidance.title}
        on.keydown.enter.prevent={retitle(value)}
        on.change={retitle(value)}
      ></textarea>
      <p class="hint">
        "Change anything that’s shaded. The sample figures are made up, and aren’t official rates."
      </p>
    </header>
    <DefinitionsSection/>
    for section in Section.all { <ClauseSection section={section}/> }
  </section>
}

view ClauseSection(section: Section) {
  <section class="part">
    <header>
      <h3><span class="paragraph-number">"{section_number(section)}"</span>{section.title}</h3>
      <button
        class="small ghost"
        aria-label="Add a clause to {section.title}"
        on.click={state.change(it => it.draft.add_clause(section))}
      >
        <Icon name={icons.plus}/>"Add"
      </button>
    </header>
    <p class="hint">{hint(section)}</p>
    <ol tabindex="-1">
      for index in clauses_in(state.guidance, section) {
        clause = state.guidance.clauses.get(index) else continue
        <ClauseRow
          index={index}
          clause={clause}
          number={Paragraph.clause(index).number(state.guidance)}
        />
      }
    </ol>
  </section>
}

view ClauseRow(index: Size, clause: Clause, number: Str) {
  fn replace_with(changed: Clause) { state.change(it => it.draft.clauses[index] = changed) }

  <Numbered number={number}>
    <div class="clause">
      <div class="sentence" class.off={not clause.is_on}>
        <Sentence
          rule={clause.rule}
          number={number}
          on.change={replace_with(Clause { ..clause, rule: value })}
        />
      </div>
      if @clause_effects.get(index) is some(effect) {
        <EffectNote effect={effect} is_on={clause.is_on}/>
      }
    </div>
    <div class="tools">
      <input
        type="checkbox"
        role="switch"
        aria-label="Apply {number}"
        data-tip={if clause.is_on { "Try without it" } else { "Apply it again" }}
        checked={clause.is_on}
        on.change={replace_with(Clause { ..clause, is_on: checked })}
      />
      <button
        class="small ghost icon"
        aria-label="Delete {number}"
        data-tip="Delete"
        data-no-double-press=""
        on.click={state.change(it => { _ = it.draft.clauses.remove(index) })}
      >
        <Icon name={icons.trash_2}/>
      </button>
    </div>
  </Numbered>
}

view EffectNote(effect: Effect, is_on: Bool) {
  <p class="effect">
    if effect.trips_changed == 0 {
      "Makes no difference to any sample trip."
    } else {
      if is_on { "Changes " } else { "Would change " }
      "{effect.trips_changed.with_noun("trip", "trips")}, by "
      <b>{signed_money(effect.difference)}</b>
      if effect.trips_changed > 1 { " in all." } else { "." }
    }
  </p>
}
