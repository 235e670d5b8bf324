// How a candidate is shown.
import ../../share/plans { Candidate }

pub view Letter(position: Int) { <span class="letter">{plans.letter(position)}</span> }

// `children` go at the end of the row, as a field for a bid does.
pub view CandidateRow(candidate: Candidate, position: Int, children: view()) {
  <li>
    <Letter position={position}/>
    <div class="about">
      <h3>{candidate.name}</h3>
      if not candidate.description.is_blank() { <p>{candidate.description}</p> }
      if candidate.price is some(price) { <small>{plans.price_text(price)}</small> }
    </div>
    children()
  </li>
}

pub view CandidateList(candidates: List<Candidate>) {
  <ol class="candidates">
    for i, candidate in candidates {
      <CandidateRow candidate={candidate} position={i}></CandidateRow>
    }
  </ol>
}
