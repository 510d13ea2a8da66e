import ./views/chart { Chart }

view Page() {
  <main>
    <header class="masthead">
      <hgroup>
        <h1>"Job Backlog Curves"</h1>
        <p>"The gap upward is the backlog. The gap sideways is how long a post waited."</p>
      </hgroup>
    </header>
    <section class="panel" aria-label="Curves"><Chart/></section>
  </main>
}
