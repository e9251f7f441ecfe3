// The bar along the top, which is about the piece as a whole.
import icons { Icon }
import ../state/library
import ./chart { ChartDialog, ChartOnPaper }
import ./help { Help }
import ./pieces_menu { PiecesMenu }

pub view Toolbar() {
  var shows_chart = false
  var shows_help = false

  <header class="toolbar">
    <img src="/icon.svg" alt="" width="30" height="30"/>
    <h1 class="sr-only">"Practice Loop Click Track"</h1>
    <input
      id="title"
      aria-label="Title"
      placeholder="Untitled"
      maxlength="60"
      value={library.score.title}
      on.change={library.change(score => score.title = value.trim())}
    />
    <button
      class="icon ghost"
      aria-label="Undo"
      data-tip="Undo"
      disabled={not library.can_undo}
      on.click={library.step_back()}
    >
      <Icon name={icons.undo_2}/>
    </button>
    <button
      class="icon ghost"
      aria-label="Redo"
      data-tip="Redo"
      disabled={not library.can_redo}
      on.click={library.step_forward()}
    >
      <Icon name={icons.redo_2}/>
    </button>
    <PiecesMenu/>
    <button disabled={library.performance is none} on.click={@shows_chart = true}>
      <Icon name={icons.printer}/>"Chart"
    </button>
    <button class="icon ghost" aria-label="Help" data-tip="Help" on.click={@shows_help = true}>
      <Icon name={icons.circle_question_mark}/>
    </button>
  </header>
  if @shows_help { <Help on.close={@shows_help = false}/> }
  if library.performance is some(performance) {
    if @shows_chart {
      <ChartDialog performance={performance} on.close={@shows_chart = false}/>
    } else {
      <ChartOnPaper performance={performance}/>
    }
  }
}
