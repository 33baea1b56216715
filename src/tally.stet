// Counts the results, and decides the exit code.

pub data Tally { passed: Size = 0, failed: Size = 0, bad_files: Size = 0 }

pub fn Tally.exit_code(self) -> u8 {
  // Success means that something ran, and that nothing failed or was left out.
  claim (result == 0) == (@passed > 0 and @failed == 0 and @bad_files == 0)

  // 1 means that all the files were run, so a bad file gives 2 even if another run failed.
  claim (result == 1) == (@failed > 0 and @bad_files == 0)
  claim result <= 2

  if @bad_files > 0 { return 2 }
  if @failed > 0 { return 1 }
  if @passed > 0 { 0 } else { 2 }
}

pub fn Tally.summary(self) -> Text {
  counts = "{@passed} passed, {@failed} failed"
  if @bad_files > 0 {
    return "{counts}, {@bad_files.with_noun("file", "files")} couldn't be run"
  }

  if @passed == 0 and @failed == 0 { "no scenarios to run" } else { counts }
}
