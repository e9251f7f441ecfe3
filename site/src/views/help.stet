// The page of help.
import widgets/dialog
import widgets/shortcuts
import ./keys

pub view Help(on.close) {
  <dialog.Dialog class="help" aria-label="Help" on.close={on.close()}>
    <div class="columns">
      <section>
        // Otherwise Close would get the focus, and the dialog would scroll down to it.
        <h2 tabindex="-1" autofocus>"How the signs are read"</h2>
        <ul>
          <li>"A repeat with no start goes back to the end of the last one, or to the top."</li>
          <li>
            "A repeat may start on any bar of a last ending, and is played in full each time."
          </li>
          <li>
            "A plain jump is taken once. One that's “al Fine” or “al Coda” is taken every time, so it needs a Fine or a To Coda on its way."
          </li>
          <li>
            "After a jump, repeats are left out and the last ending that leads on is played, unless you say otherwise."
          </li>
          <li>
            "A jump decides that only up to its own bar. Past there, an earlier jump's choice holds again. Music that's new after a jump still takes its repeats."
          </li>
          <li>
            "6/8, 9/8 and 12/8 click in threes. For uneven beats, write a meter such as 2+2+3/8."
          </li>
          <li>
            "For a rit. or an accel., select its bars and type its goal, in the note that their tempo counts. It gets there at its last barline."
          </li>
          <li>"The bar after it is “a tempo”. To stay at the goal, write a tempo there."</li>
          <li>
            "Select any of its bars to change or remove it. Two can't overlap, only its first bar can have a tempo, and it's duplicated only as a whole."
          </li>
        </ul>
        <h2>"Bar numbers"</h2>
        <ul>
          <li>
            "To match the band's parts, select a bar and type its number, from 1 to 999. Later bars count on from it, up to the next one that you've numbered. Clear the field to count on from the bar before."
          </li>
          <li>
            "A typed number is on a solid badge. It stays with its bar, and isn't copied. It's set aside while that bar is an unnumbered pickup."
          </li>
          <li>"Two bars can't share a number, so an edit that would lead to that is refused."</li>
        </ul>
      </section>
      <section>
        <h2>"Pickups and fermatas"</h2>
        <ul>
          <li>
            "A pickup holds only the end of its meter, and a cut bar only the start. Type its length, such as 1/4 or 3/8, beside “Short bar”."
          </li>
          <li>
            "A pickup is named for the next bar, as in “pickup to 9”. It's numbered only if it's last, or another pickup follows. To end a rit. on one, type its name."
          </li>
          <li>
            "A count-in goes on through a pickup's missing start. That's counted between laps too, unless the loop ends on a cut bar of just that length."
          </li>
          <li>
            "For a fermata, give its beat, and how many more it adds. They're silent, but the last clicks to bring the band back."
          </li>
        </ul>
        <h2>"Keys"</h2>
        <shortcuts.Sheet commands={keys.commands}/>
        <p>
          "Delete and D change bars only while you're in “As written” or the selected bars' panel."
        </p>
        <p>"In the written track, ← and → select a bar, and Shift stretches the selection."</p>
        <p>"In the played track, they move the playhead, and Shift stretches a loop from there."</p>
      </section>
    </div>
    <footer><button on.click={on.close()}>"Close"</button></footer>
  </dialog.Dialog>
}
