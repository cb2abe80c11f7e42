// A square for each pair, with the number of the case that has it. The columns' inputs run
// backward, so that every two inputs cross just once, in a staircase.
import extra/zoomable { Zoomable }
import widgets/tooltips
import ../ledger { Line }
import ../planning/model { Factor, Model, Value }

const cell = 26
const gutter = 8
const heading = 24

const letter_width = 7
const longest_label = 18

const most_unzoomed = 28
const most_drawn = 80

// Where an input's valid values start along one side of the map.
data Band { name: Text, values: List<Value>, start: Int }

// The room that the names and the labels take up, before the first square.
fn margin_for(model: Model) -> Int {
  lengths = model.values().filter(value => value.is_valid).map(value => value.text.char_count())
  heading + gutter + letter_width * min(lengths.max() else 0, longest_label)
}

fn bands_of(factors: [Factor], margin: Int) -> List<Band> {
  var bands = List<Band>(), start = margin
  for factor in factors {
    values = factor.values.filter(value => value.is_valid)
    end = start + cell * values.size
    bands.push(Band { name: factor.name, values, start })
    start = end + gutter
  }

  bands
}

fn Band.length(self) -> Int { cell * @values.size }

fn extent(bands: [Band]) -> Int { bands.map(band => band.start + band.length()).max() else 0 }

// Where each value lies along one side, by its index.
fn places(bands: [Band]) -> Map<Int, Int> {
  var found = Map<Int, Int>()
  for band in bands {
    for at, value in band.values { found[value.index] = band.start + cell * at }
  }

  found
}

fn shortened(text: Str, most: Int) -> Text {
  if text.char_count() <= most { return text }
  var start = ""
  for char in text.chars {
    if start.char_count() >= most - 1 { break }
    start.push_char(char)
  }

  "{start}…"
}

pub view PairMap(model: Model, pairs: [Line]) {
  count = model.values().count(value => value.is_valid)

  if count > most_drawn {
    <p class="muted">"{count} values are too many to draw. The table below has every pair."</p>
  } else if count > most_unzoomed {
    <Zoomable label="Map of pairs"><Drawing model={model} pairs={pairs}/></Zoomable>
  } else {
    <Drawing model={model} pairs={pairs}/>
  }
  <tooltips.Tooltips delay={50ms}/>
}

view Drawing(model: Model, pairs: [Line]) {
  live margin = margin_for(model)
  live rows = bands_of(model.factors[..model.factors.size - 1], @margin)
  live columns = bands_of(model.factors[1..].reversed(), @margin)
  live tops = places(@rows)
  live lefts = places(@columns)

  <svg
    viewBox="0 0 {extent(@columns)} {extent(@rows)}"
    style.max-width="{extent(@columns) * 5 / 4}px"
    role="img"
    aria-label="A map of the pairs, which the table below also lists"
  >
    <g transform="rotate(-90)">
      for band in @rows key band.start {
        <Name band={band} middle={-band.start - band.length() / 2}/>
      }
      for band in @columns key band.start {
        for at, value in band.values key at {
          <text class="label column" x={6 - @margin} y={band.start + cell * at + cell / 2}>
            {shortened(value.text, longest_label)}
          </text>
        }
      }
    </g>
    for band in @columns key band.start {
      <Name band={band} middle={band.start + band.length() / 2}/>
    }
    for band in @rows key band.start {
      for at, value in band.values key at {
        <text class="label across" x={@margin - 6} y={band.start + cell * at + cell / 2}>
          {shortened(value.text, longest_label)}
        </text>
      }
    }
    for pair in pairs key (pair.first, pair.second) {
      x = @lefts.get(pair.second) else panic("a pair's second value is in a column")
      y = @tops.get(pair.first) else panic("a pair's first value is in a row")
      <Square pair={pair} x={x} y={y}/>
    }
  </svg>
}

view Name(band: Band, middle: Int) {
  <text class="name" x={middle} y="7">{shortened(band.name, (band.length() + gutter) / 6)}</text>
  <line x1={middle - band.length() / 2 + 1} x2={middle + band.length() / 2 - 1} y1="17" y2="17"/>
}

view Square(pair: Line, x: Int, y: Int) {
  <g class="square" data-standing={pair.standing.name} data-tip="{pair.what}. {pair.reason}">
    <rect x={x + 1} y={y + 1} width={cell - 2} height={cell - 2} rx="4"/>
    <text x={x + cell / 2} y={y + cell / 2}>
      if pair.case_number is some(number) {
        "{number}"
      } else if pair.standing == :impossible {
        "×"
      } else {
        "!"
      }
    </text>
  </g>
}
