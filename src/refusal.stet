// Why an operator's command is refused. The answer is `ERR` and the word.

pub table Refusal | word: Str {
  bad_command     | "bad-command"
  unknown_machine | "unknown-machine"
  not_quarantined | "not-quarantined"
  not_saved       | "not-saved"
  bad_roster      | "bad-roster"
  needs_restart   | "needs-restart"
  cannot_save     | "cannot-save"
  full            | "full"
}
