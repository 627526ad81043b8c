// The built program finishes a rescue, even if it's stopped again meanwhile.
import tasks
import ./editor { Editor, ctrl_c }
import ./pool { expect_rescue, save_pool }

fn start_rescue(edit editor: Editor) {
  editor.press(ctrl_c, "")
  _ = tasks.sleep(200ms)
}

fn main() {
  save_pool(500, 50)
  screen = expect_rescue("a second Ctrl-C", (edit editor) => {
    start_rescue(edit editor)
    editor.press(ctrl_c, "")
    _ = editor.wait_for_end()
  })

  if not screen.contains("keeping your unsaved changes") { panic("it didn't say what it's doing") }
  if not screen.contains("are in loot/recovered-1") { panic("it didn't say where they are") }

  _ = expect_rescue("closing after Ctrl-C", (edit editor) => {
    start_rescue(edit editor)
    editor.close()
  })

  _ = expect_rescue("SIGTERM after Ctrl-C", (edit editor) => {
    start_rescue(edit editor)
    editor.signal(:term)
    _ = editor.wait_for_end()
  })
}
