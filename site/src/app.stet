import ./score_chart { ScoreChart }

view Page() {
  <div class="page">
    <header class="masthead">
      <hgroup>
        <h1>"Where to Draw the Cutoff"</h1>
        <p>"You've been told that the fraud score is highly accurate. See what that means."</p>
      </hgroup>
    </header>
    <main>
      <ScoreChart/>
    </main>
  </div>
}
