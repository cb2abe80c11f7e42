// The account of every pair, as a map and as a table.
import extra/data_table { DataTable }
import ../ledger { Line, Standing, lines_of }
import ../planner
import ../planning/plan { Plan }
import ../project { Project }
import ../workspace
import ./pair_map { PairMap }

pub view PairsScreen(project: Project, plan: Plan) {
  live lines = lines_of(plan, planner.items, planner.stop_after, project.feature)
  live pairs = @lines.filter(line => line.is_pair())

  <div class="pairs">
    <header>
      <h1>"{@pairs.size.with_noun("pair", "pairs")}, all accounted for"</h1>
      <p class="muted">
        "Any two valid values of different inputs meet in a case, are impossible under your rules and conditions, or are listed here as uncovered. Invalid values aren't paired, since an error case tries only one."
      </p>
      if workspace.is_stopping_now {
        <p class="stopping">
          "“If I stop now” is ticked, so only the cases that you've run count."
        </p>
      }
    </header>
    if not @pairs.is_empty() {
      <section class="card overview">
        <PairMap model={plan.model} pairs={@pairs}/>
        <Legend pairs={@pairs}/>
      </section>
    }
    <section class="card">
      <h2>"Every value and pair"</h2>
      <p class="muted about-risk">
        "Risk only ranks these against each other. It grows with the stakes and the worries that you gave, and trying a value at all counts for more than any one of its pairs."
      </p>
      <Ledger lines={@lines}/>
    </section>
  </div>
}

table meaning(standing: Standing) -> Str {
  :uncovered   => "No case on the list has the pair."
  :out_of_time => "Its first case comes after your time runs out."
  :planned     => "It's in a case that you have time for."
  :run         => "It's in a case that you've run."
  :impossible  => "Any case with it would break a rule or a condition."
}

view Legend(pairs: [Line]) {
  order: List<Standing> = [:run, :planned, :out_of_time, :impossible, :uncovered]

  <div class="legend">
    for standing in order {
      <div class="key" data-standing={standing.name}>
        <span class="swatch"></span>
        <strong>
          "{pairs.count(pair => pair.standing == standing)} {standing.label.lower_ascii()}"
        </strong>
        <small>{meaning(standing)}</small>
      </div>
    }
  </div>
}

view Ledger(lines: List<Line>) {
  live columns = [
    data_table.column("what", "Value or pair", cell_class: "wrap"),
    data_table.column("standing", "Status", options: Standing.all.map(standing => {
      data_table.FilterOption { value: standing.name, label: standing.label }
    })),
    data_table.column("reason", "Where or why", cell_class: "wrap"),
    data_table.column("risk", "Risk", searchable: false),
  ]
  live table = data_table.table(
    lines,
    line => "{line.first}-{line.second}",
    @columns,
    default_sort: "standing,-risk",
  )

  <DataTable table={@table} label="Values and pairs">
    view cell(line, field) {
      if field == "standing" {
        <span class="standing" data-standing={line.standing.name}>
          <span class="swatch"></span>{line.standing.label}
        </span>
      } else {
        "{@table.cell_text(line, field)}"
      }
    }
  </DataTable>
}
