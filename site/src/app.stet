// An outline for proofs by cases, which finds the integers that an argument has missed.
import ./views/sheet { Sheet }

view Page() {
  <div class="app">
    <header class="bar">
      <h1>
        <span class="logo" aria-hidden="true"><i></i><i></i><i></i><i></i></span>
        "Have all cases been covered?"
      </h1>
    </header>
    <main><Sheet/></main>
  </div>
}
