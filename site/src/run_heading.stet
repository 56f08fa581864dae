// The heading of one of the page's three numbered steps.

pub view RunHeading(number: Int, title: Str, hint: Str, is_done: Bool) {
  <header class="run-heading">
    <span class="step-number" class.done={is_done} aria-hidden="true">"{number}"</span>
    <h2>{title}</h2>
    <small>{hint}</small>
  </header>
}
