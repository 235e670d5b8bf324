// The director's form for a draft round.
import drafts as unsaved
import editing { Draft }
import icons { Icon }
import router
import extra/sortable { Sortable }
import ../../share/plans { Candidate, Plan, max_candidates, min_candidates }
import ../../share/terms { Term }
import ../../src/account
import ../../src/drafts
import ../../src/rounds
import ./layout { Field, FormButtons, Shell }

view NewPlanScreen() at "/new-round" in Shell {
  live me = await Server.account.profile()
  live free_terms = await Server.rounds.free_terms()

  <title>"Prepare a round"</title>
  <h1>"Prepare a round"</h1>
  if @me.is_director {
    <NewPlanForm free_terms={@free_terms}/>
  } else {
    <p>"Only a director can prepare a round."</p>
  }
}

view NewPlanForm(free_terms: List<Term>) {
  var draft = Draft<Plan>.blank().preset((edit plan) => {
    if free_terms.first() is some(term) { plan.term.set(term) }
    for id in 0..min_candidates { plan.candidates.add().id.set(id) }
  })

  <form
    class="plan-form"
    edits={edit @draft}
    key={1}
    on.submit={
      id = await Server.drafts.add(form)
      router.push("/rounds/{id}")
    }
  >
    <PlanFields plan={edit @draft} offered_terms={free_terms}/>
    <unsaved.Autosave name="plan"/>
    <FormButtons accept="Save the draft" on.cancel={router.push("/rounds")}/>
  </form>
}

view EditPlanScreen(id: Text) at "/rounds/{id}/edit" in Shell {
  live me = await Server.account.profile()
  live detail = await Server.rounds.one(id)
  live free_terms = await Server.rounds.free_terms()
  live plan = @detail.round.plan
  var draft = Draft.of(@plan)
  live offered_terms = [@plan.term] + @free_terms.filter(term => term != @plan.term)

  <title>"Edit the draft"</title>
  <h1>"Edit the draft"</h1>
  if @me.is_director {
    <form
      class="plan-form"
      edits={edit @draft}
      key={id}
      on.submit={
        await Server.drafts.update(id, form)
        router.push("/rounds/{id}")
      }
    >
      <PlanFields plan={edit @draft} offered_terms={@offered_terms.sorted()}/>
      <unsaved.Autosave name="plan"/>
      <FormButtons accept="Save the draft" on.cancel={router.push("/rounds/{id}")}/>
    </form>
  } else {
    <p>"Only a director can edit a draft."</p>
  }
}

view PlanFields(edit plan: Draft<Plan>, offered_terms: List<Term>) {
  live ids = @plan.candidates.filter_map(candidate => candidate.id.value())

  <label class="term-field">
    "Term"
    <select value={edit @plan.term}>
      for term in offered_terms { <option value={term}>{terms.name(term)}</option> }
    </select>
  </label>
  <hgroup>
    <h2>"Candidates"</h2>
    <p>"If totals tie, the one that's listed first wins. Drag a candidate to move it."</p>
  </hgroup>
  <Sortable
    items={@ids}
    id={id => id}
    name={id => "Candidate {plans.letter(@ids.find(id) else 0)}"}
    label="Candidates"
    by_handle_only
    on.move={@plan.candidates.insert(value.to.index, @plan.candidates.remove(value.from.index))}
  >
    view row(id) {
      if @ids.find(id) is some(i) {
        <CandidateFields
          candidate={edit @plan.candidates[i]}
          letter={plans.letter(i)}
          may_remove={@ids.size > min_candidates}
          on.remove={_ = @plan.candidates.remove(i)}
        />
      }
    }
  </Sortable>
  <div>
    <button
      type="button"
      disabled={@ids.size >= max_candidates}
      on.click={@plan.candidates.add().id.set(Random.below(1 << 50))}
    >
      <Icon name={icons.plus}/>
      "Add a candidate"
    </button>
  </div>
}

view CandidateFields(edit candidate: Draft<Candidate>, letter: Str, may_remove: Bool, on.remove) {
  <div class="candidate-fields">
    <Field label="Instrument {letter}" value={edit @candidate.name} required autocomplete="off"/>
    <Field
      label="Price of {letter}, in won"
      value={edit @candidate.price}
      inputmode="numeric"
      placeholder="Optional"
    />
    <button
      type="button"
      class="ghost icon"
      aria-label="Remove {letter}"
      disabled={not may_remove}
      on.click={on.remove()}
    >
      <Icon name={icons.x}/>
    </button>
    <label>
      "What {letter} would let the lab do"
      <textarea value={edit @candidate.description} placeholder="Optional"></textarea>
    </label>
  </div>
}
