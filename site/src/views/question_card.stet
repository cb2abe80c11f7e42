// The parts that every question is made of.
import icons { Icon }

pub view QuestionCard(eyebrow: Str, title: Str, hint: Str, children: view()) {
  <section class="question card" aria-labelledby="question-title">
    <header aria-live="polite">
      <p class="eyebrow">{eyebrow}</p>
      <h1 id="question-title">{title}</h1>
      <p class="hint">{hint}</p>
    </header>
    children()
  </section>
}

// The button that says there's nothing more to add.
pub view MoveOn(label: Str, on.click) {
  <footer>
    <button type="button" class="primary" on.click={on.click()}>
      {label}
      <Icon name={icons.arrow_right}/>
    </button>
  </footer>
}

pub view Problem(message: Text?) {
  if message is some(text) { <p class="alert danger" role="alert">{text}</p> }
}
