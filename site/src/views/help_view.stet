import widgets/dialog
import widgets/shortcuts
import ../commands

pub view HelpView(on.close) {
  <dialog.Dialog class="help" aria-label="How to tend a mound" on.close={on.close()}>
    <h2 tabindex="-1" autofocus>"How to tend a mound"</h2>
    <p>
      "The malleefowl of southern Australia never sits on his eggs. He buries them over rotting "
      "leaves, and keeps them at the right heat for months, just by moving sand."
    </p>
    <ul>
      <li>
        <b>"Keep the chamber from 32° to 36°. "</b>
        "The hen tests it at noon for 18 days, and lays only if it’s in that range. At that heat "
        "an egg hatches in four days. Above 38° or below 30° it loses health, and each egg feels "
        "only its own spot."
      </li>
      <li>
        <b>"Test first. "</b>
        "For six hours you’ll see the heat in the mound, and a dashed line of what’s coming."
      </li>
      <li>
        <b>"Heat is slow. "</b>
        "To cool the eggs, keep the sand high by day and low by night. To warm them, do the reverse."
      </li>
      <li>
        <b>"Dig where you like. "</b>
        "Use the buttons, or drag from any sand to where he should kick it. Each cell costs one "
        "effort, and takes its warmth with it. "
        <span class="wide-only">
          "Or tab to the picture, choose the sand with ← and →, hold Shift to choose where it "
          "goes, and press Enter."
        </span>
      </li>
      <li>
        <b>"Take your time. "</b>
        "The clock stops at dawn and at four, and he can work while it’s stopped."
      </li>
      <li>
        <b>"He lives five years, "</b>
        "and your score is all their chicks. After a Usual year come a Warm, a Cold, a Wet and a "
        "Dry one, in any order. Each spring finds the sand where he left it."
      </li>
      <li>
        <b>"Choose his heap in winter. "</b>
        "Five loads of leaves fall in the first, and three in each later one. He can take from 1 "
        "to 6, and more give more heat. The rest wait, so save up for the Cold year. "
        <span class="wide-only">"← and → move the slider."</span>
      </li>
      <li>
        <b>"Add leaves if the heap is too small. "</b>
        "On any day, 30 effort fetches one more load, up to a heap of 6, and the eggs feel it hours "
        "later. It has to be one that he left in the scrub, so there are none to fetch in year 1. "
        "It’s as damp as the rest, and dry leaves give no heat until rain wets them."
      </li>
    </ul>
    <shortcuts.Sheet class="wide-only" commands={commands.all}/>
    <footer><button class="primary" on.click={on.close()}>"Back to the mound"</button></footer>
  </dialog.Dialog>
}
