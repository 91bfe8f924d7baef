// States the test, with the numbers that the rules themselves use.
import ./journal
import ./rules/allowances { most_changes }
import ./rules/diary
import ./rules/finding { pass_mark }
import ./rules/outliers { deviations_allowed }
import ./rules/period
import ./rules/rivals { rival_count }
import ./rules/shuffle
import ./wording

pub view Method() {
  <section class="method">
    <h2>"How the test works"</h2>
    <p class="rule">
      "A period is suggested only if the diary spans three full cycles of it, and its score beats "
      "at least {pass_mark} of {rival_count} shuffled diaries. A tie goes to the shuffle. A break "
      "of {diary.shortest_break} or more missing nights doesn't count toward the cycles."
    </p>
    <dl>
      <Point title="The coil">
        "Time runs clockwise from the middle, and each recorded night is one tile. A missing night "
        "is bare thread, and is left out of every average. Drag the outer ring to wind it, or "
        "twist the coil itself for fine changes. Point at a night to read it, or hold Shift and "
        "press the arrow keys on the dial."
      </Point>
      <Point title="The score">
        "The coil is cut into seven wedges, whose averages color its rim. The score is the share "
        "of the diary's variance that those averages explain. The skyline round the dial is the "
        "score at each period."
      </Point>
      <Point title="The shuffles">
        "Bad nights come in streaks, which can look like a rhythm. So a shuffle cuts the figures "
        "into runs of up to {wording.nights(shuffle.longest_run(journal.adjusted))}, and deals them "
        "onto the same dates in a random order. Pure noise gets a suggestion about once in 20 "
        "diaries, and very streaky noise somewhat more often."
      </Point>
      <Point title="A fair race">
        "The moon and the week were suspects from the start, so each meets the shuffles at its own "
        "period. Any other period was found by searching, so it has to beat each shuffle's best "
        "score anywhere. That's the dashed line round the dial."
      </Point>
      <Point title="Echoes">
        "A weekly rhythm also shows at 3.5 and 14 days. A period that passes only because of a "
        "suggested rhythm or a slow trend is called an echo, and isn't suggested. The sharpest "
        "spoke gets the credit ahead of its echoes, even the moon or the week. But if its own "
        "period fails the test, an echo may be named in its place, so try two or three times the "
        "period too. A cycle that keeps within a few nights of the moon is called the moon."
      </Point>
      <Point title="The moon">
        "This moon keeps an even month of {wording.days(period.lunar_month)} days, so it can be a "
        "night off the real one. The page finds patterns and not their causes, and it's no "
        "substitute for a doctor if you keep sleeping badly."
      </Point>
      <Point title="Nights set aside">
        "Flu or a typo can drown a rhythm. Set such nights aside by their dates, or pick one on the "
        "coil by a click, a tap or Shift and the arrows, and press the button that appears. It "
        "keeps its place, hollow, but is missing for scores, shuffles, averages, colors, breaks and "
        "cycles. The other recorded nights are in play. A figure in play that's over "
        "{deviations_allowed} standard deviations from their average is pointed out, but only you "
        "can set it aside."
      </Point>
      <Point title="Changes and the week">
        "Mark up to {most_changes} changes, such as new pills, and each begins a new stretch. Each "
        "figure in play has its stretch's average taken off, and the average of them all added. "
        "Allowing for the week then levels each weekday in the same way, so the week is never "
        "suggested. The coil, the shuffles, the averages and the test all use these adjusted "
        "figures, to three decimals. Read a night to see both its figures."
      </Point>
      <Point title="Fooling yourself">
        "Try enough allowances, and the moon may show by luck. So the verdict lists those in force, "
        "and says how the moon does with none. Each can be taken back alone. Your own diary's are "
        "saved with it and never alter its text. If an edit means that one no longer fits, it's "
        "dropped, and Undo brings it back. A made-up diary's aren't kept."
      </Point>
      <Point title="Smoothing">
        "Smooth colors each night by the average of its own figure, the night before's and the night "
        "after's, leaving out any that's missing or set aside. It's only for the eye, and changes no "
        "score or verdict. It blurs short rhythms and makes chance look streaky, so compare what you "
        "see with a shuffle, which is smoothed too."
      </Point>
    </dl>
  </section>
}

view Point(title: Str, children: view()) {
  <div><dt>{title}</dt><dd>children()</dd></div>
}
