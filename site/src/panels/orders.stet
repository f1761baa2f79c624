// A card for each job on the line, where its caste is ordered, and one for the queens.
import ../colors { caste_color }
import ../game
import ../rules/castes { Caste, Job }
import ../rules/census { Crew, crew_of }
import ../rules/colony { queens_needed }
import ../rules/garden { mold_per_day }
import ../scene/scene { Portrait }
import ./move_button { MoveButton }

// A backlog of this many loads fills its bar.
const full_backlog = 30

pub view Orders() {
  <div class="orders">
    for job in Job.all { <JobCard job={job}/> }
    <QueenCard/>
  </div>
}

view JobCard(job: Job) {
  live caste = job.specialist
  live crew = crew_of(game.season.colony, @caste)
  live backlog = game.season.colony.line.backlogs().of(job)

  <section id={@caste.name} style.color={caste_color(@caste)}>
    <Heading caste={@caste} count={@crew.adults} batches={[1, 5]}/>
    <Gauge label={job.title} share={F64(@backlog) / F64(full_backlog)} figure="{@backlog} waiting"/>
    <Notes caste={@caste} crew={@crew}/>
  </section>
}

view QueenCard() {
  live crew = crew_of(game.season.colony, :queen)
  live raised = census.queens(game.season.colony)

  <section id="queen" style.color={caste_color(:queen)}>
    <Heading caste={:queen} count={@crew.adults} batches={[1]}/>
    <Gauge
      label="Flight"
      share={F64(@raised) / F64(queens_needed)}
      figure="{@raised} of {queens_needed}"
    />
    <Notes caste={:queen} crew={@crew}/>
  </section>
}

view Heading(caste: Caste, count: Int, batches: List<Size>) {
  <header>
    <Portrait caste={caste}/>
    <h2>{caste.counted(count)}</h2>
    for batch in batches {
      <MoveButton
        class="order"
        aria-label="Order {caste.counted(batch)}"
        disabled={game.season.colony.refusal(caste, count: batch) is not none}
        on.press={game.order(caste, batch)}
      >
        "+{batch}"
      </MoveButton>
    }
  </header>
  <p class="terms">
    <b>"{caste.cost} fungus"</b>
    " · hatches in {caste.brood_days} days"
    if caste != :queen { " · lives {caste.life_days}" }
  </p>
}

view Gauge(label: Str, share: F64, figure: Str) {
  <div class="gauge">
    <span>{label}</span>
    <div class="track"><div style.width="{(min(share, 1.0) * 100.0).round()}%"></div></div>
    <b class="figure">{figure}</b>
  </div>
}

view Notes(caste: Caste, crew: Crew) {
  <ul>
    if crew.days_to_next_hatch is some(days) {
      <li class="brood">"{crew.brood} brood, next in {days}d"</li>
    } else {
      <li>"No brood"</li>
    }
    if caste == :hauler and mold_per_day(game.season.colony.line.waste) > 0 {
      <li class="mold">"Mold −{mold_per_day(game.season.colony.line.waste)} a day"</li>
    }
    if crew.aging > 0 { <li class="aging">"{crew.aging} old"</li> }
    if crew.idle > 0 and caste != :queen { <li>"{crew.idle} idle"</li> }
    if crew.away > 0 and side_job(caste) is some(job) {
      <li>"{crew.away} {job.title.lower_ascii()}"</li>
    }
  </ul>
}

fn side_job(caste: Caste) -> Job? {
  Job.all.first_where(job => caste.can_do(job) and job.specialist != caste)
}
