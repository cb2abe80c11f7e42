// The parts that every question is made of.
import icons { Icon }

// A question that has no field to start in gives the focus to its title, so that it's read out.
pub view QuestionCard(
  eyebrow: Str,
  title: Str,
  hint: Str,
  takes_focus: Bool = false,
  children: view(),
) {
  <section class="question card" aria-labelledby="question-title">
    <header>
      <p class="eyebrow">{eyebrow}</p>
      <h1 id="question-title" tabindex="-1" autofocus={takes_focus}>{title}</h1>
      <p class="hint">{hint}</p>
    </header>
    children()
  </section>
}

// The button that says there's nothing more to add.
pub view MoveOn(label: Str, ...button) {
  <footer>
    <button type="button" class="primary" ...>
      {label}
      <Icon name={icons.arrow_right}/>
    </button>
  </footer>
}

pub view Problem(message: Text?) {
  if message is some(text) { <p class="alert danger" role="alert">{text}</p> }
}
