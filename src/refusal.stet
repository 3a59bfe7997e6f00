// Why a request is refused. A refused request changes nothing.
import ./survey { Flaw }

pub type Refusal =
  | unknown_command
  | usage(Text)
  | bad_value(field: Text)
  | bad_row(row: Int, field: Text)
  | flawed(Flaw)
  | no_tie_in
  | unknown_handle
  | name_taken
  | too_many_wells
  | memory_full
  | busy

pub fn Refusal.reply(self) -> Text {
  reason: Text = match self {
    :unknown_command => "unknown_command"
    :usage(form) => "usage {form}"
    :bad_value(field) => "bad_value field={field}"
    :bad_row(row, field) => "bad_row row={row} field={field}"
    :flawed(:depth_order(row)) => "depth_not_increasing row={row}"
    :flawed(:reversal(row)) => "direction_reverses row={row}"
    :flawed(:no_depth) => "no_depth"
    :flawed(:too_many_rows) => "too_many_rows limit={survey.max_rows}"
    :no_tie_in => "no_tie_in"
    :unknown_handle => "unknown_handle"
    :name_taken => "name_taken"
    :too_many_wells => "too_many_wells"
    :memory_full => "not_saved"
    :busy => "busy"
  }

  "ERR {reason}\n"
}
