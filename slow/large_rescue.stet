// The built program finishes a rescue that takes ten seconds or more. README.md says how to run
// this.
import /test/pool { expect_rescue, save_pool }

fn main() {
  save_pool(2000, 300)
  _ = expect_rescue("closing the terminal", (edit editor) => editor.close())
  _ = expect_rescue("SIGTERM", (edit editor) => {
    editor.signal(:term)
    if not editor.wait_for_end() is :killed(15) { panic("it didn't end by SIGTERM") }
  })
}
