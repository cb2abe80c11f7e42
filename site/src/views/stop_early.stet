// What stays untested if the time runs out, or if she stops now.
import ../checklist { Item, target_text }
import ../forecast { Forecast }
import ../planning/model { Model }
import ../planning/plan { Entry }
import ../project { Project }
import ../timing { Minutes, cases_that_fit, duration_text }
import ../workspace { set_time }

const most_listed = 8

pub view StopEarly(project: Project, model: Model, items: [Item], forecast: Forecast) {
  pace = project.minutes_per_case

  // The slider gives the time as a number of cases, wherever those are on the list.
  slider_position = if workspace.is_stopping_now {
    forecast.stop_after
  } else {
    min(cases_that_fit(project.minutes, pace), items.size)
  }

  fn make_time_for(count: Int) {
    set_time(Minutes.of(count * project.minutes_per_case) else return, project.minutes_per_case)
  }

  <aside class="card panel" aria-label="If you stop early">
    <h2>"If you stop early"</h2>
    <div class="time">
      <label>
        "Minutes in all"
        <input inputmode="numeric" value={project.minutes} on.change={set_time(value, pace)}/>
      </label>
      <label>
        "Minutes per case"
        <input inputmode="numeric" value={pace} on.change={set_time(project.minutes, value)}/>
      </label>
    </div>
    <div>
      <Chart items={items} stop_after={forecast.stop_after}/>
      <input
        type="range"
        aria-label="Stop after case"
        min="0"
        max={items.size}
        value={slider_position}
        on.input={make_time_for(value)}
      />
      <div class="under-slider">
        <span id="stop-time">
          "{forecast.counted} of {items.size.with_noun("case", "cases")}, {duration_text(forecast.counted * pace)}"
        </span>
        <label class.unticked={not workspace.is_stopping_now}>
          <input
            type="checkbox"
            checked={workspace.is_stopping_now}
            on.change={workspace.set_stopping_now(checked)}
          />
          "If I stop now"
        </label>
      </div>
    </div>
    <p class="headline" role="status">
      <strong>"{forecast.percent}%"</strong> " of the risk gets tried"
    </p>
    <Untested forecast={forecast} model={model}/>
  </aside>
}

// A bar for each case, as tall as the share of the risk that's tried by running up to it.
view Chart(items: [Item], stop_after: Int) {
  <div
    class="chart"
    class.dense={items.size > 60}
    role="img"
    aria-label="The share of the risk that's tried, case by case"
  >
    for item in items key item.number {
      <div
        class="column"
        class.counted={item.number <= stop_after}
        data-outcome={item.outcome.name}
        title="Up to case {item.number}: {item.gain.percent_so_far}%"
        style.height="{item.gain.percent_so_far}%"
      ></div>
    }
  </div>
}

view Untested(forecast: Forecast, model: Model) {
  if forecast.left.is_empty() {
    <p class="muted">
      "Every possible value and pair is tried. A bug that takes three values at once can still get through."
    </p>
  } else {
    <dl class="left">
      <div>
        <dt>"pairs never meet"</dt>
        <dd>{forecast.pairs_left()} <small>" of {forecast.possible_pairs}"</small></dd>
      </div>
      <div><dt>"values never tried"</dt><dd>{forecast.values_left(true)}</dd></div>
      <div><dt>"errors never tried"</dt><dd>{forecast.values_left(false)}</dd></div>
    </dl>
    <h3>"Left untested, riskiest first"</h3>
    <ol class="untested">
      for entry in forecast.left[..min(forecast.left.size, most_listed)] key entry.target {
        <li class.invalid={not entry.target.first.is_valid}>
          <span>{target_text(entry.target, model)}</span>
          <small>{where_tried(entry)}</small>
        </li>
      }
    </ol>
    if forecast.left.size > most_listed {
      <p>
        <button class="link" on.click={workspace.show(:pairs)}>"See every value and pair"</button>
      </p>
    }
  }
}

fn where_tried(entry: Entry) -> Text {
  if entry.status is :covered(at) { "case {at + 1}" } else { "no case" }
}
