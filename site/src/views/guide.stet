import ./commands { CommandList }

pub view Guide() {
  <section id="guide" aria-label="How to read this">
    <div>
      <h2>"Two curves, two gaps"</h2>
      <p>
        "The upper curve counts every job that has joined the queue, and the lower one every job "
        "that has left. The height between them is the backlog, exactly."
      </p>
      <p>
        "The width between them is the wait. That's an estimate, which assumes that jobs leave "
        "oldest first. Retries and priorities will make some posts faster and others slower."
      </p>
    </div>
    <div>
      <h2>"Why tilt?"</h2>
      <p>
        "Over a week the curves climb so far that an hour's lag is thinner than the line. Tilting "
        "takes the average arrival rate on show away from both. Try Show all, and then tilt."
      </p>
      <p>"The gridlines tilt too, and the caliper's wait follows them. No reading changes."</p>
    </div>
    <div>
      <h2>"Surge or slowdown?"</h2>
      <p>
        "In a surge the upper curve steepens, and more workers may help. In a slowdown the lower "
        "one flattens, so look for a restart, a backup or a struggling database."
      </p>
      <p>
        "Each is named if its rate was worse than usual by a factor of 1.5, or if it made up at "
        "least a third of the two changes together. A change of under 5% isn't named, and nor is a "
        "surge of under 10 jobs."
      </p>
      <p>
        "Arrivals are also named if the busiest 15 minutes before the peak had 1.5 times the usual "
        "rate, and their extra jobs come to at least 10 and a fifth of the peak backlog."
      </p>
      <p>
        "Workers who finish nothing for 5 minutes while jobs wait are named too. The cause is "
        "unclear if neither is named, or if the pileup has a hole of 5 or more minutes with no line."
      </p>
    </div>
    <div>
      <h2>"More workers?"</h2>
      <p>
        "The replay runs the counts again, with each minute's finished jobs multiplied by Workers. "
        "The same jobs arrive, and a stop stays a stop."
      </p>
      <p>
        "A forecast starts from the real backlog at the end. It uses the pileup's last 15 minutes, "
        "but only those after any stop, and doesn't expect a short purge to go on."
      </p>
    </div>
    <div>
      <h2>"Keys"</h2>
      <CommandList/>
      <p>"On the chart, the arrow keys move the caliper. Pinch, or Ctrl and scroll, to zoom."</p>
    </div>
  </section>
}
