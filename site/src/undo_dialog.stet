// The question that's asked before a trip is undone.
import widgets/dialog
import ../../src/undoing { Question }
import ./link_parts { link_name }

// This isn't a `dialog.confirm`, which would close by itself if the pressed link's row went.
pub view UndoDialog(question: Question, on.accept, on.cancel) {
  <dialog.AlertDialog
    aria-label="Undo this trip?"
    aria-describedby="undo-detail"
    on.close={on.cancel()}
  >
    <h2>"Undo this trip?"</h2>
    <div id="undo-detail">
      <p>
        if question.going.size == 1 {
          "This link will be taken back, and any team can then log it."
        } else {
          "These links will be taken back, and any team can then log them."
        }
      </p>
      <ul>
        for link in question.going { <li>{link_name(link)}</li> }
      </ul>
      for link in question.staying {
        <p>"{link_name(link)} has been {link.status.name}, so it stays."</p>
      }
    </div>
    <footer>
      <button type="button" autofocus on.click={on.cancel()}>"Cancel"</button>
      <button type="button" class="danger" on.click={await on.accept()}>"Undo the trip"</button>
    </footer>
  </dialog.AlertDialog>
}
