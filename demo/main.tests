import system { FakeLog, FakeStdout }

test "the demo prints the obligations and the report" {
  var stdout = FakeStdout.new()
  code = with Console = edit stdout, Log = FakeLog.new() { main() }
  expect code == 0
  expect stdout.out.utf8_lossy().trim_end() == """
    The producer must keep promising:
      .: if sent, a record, for billing, fraud, mailer
      id: always sent, as text, for billing, fraud
      lines: always sent, as a list, for billing
      lines[]: if sent, a record, for billing
      lines[].cents: always sent, as an integer, for billing
      payment: always sent, as a case among (bank, card), for billing, fraud, mailer
      payment:card: if sent, a record, for fraud
      payment:card.last4: always sent, as text, for fraud
      note: if sent, text, for mailer

    Breaks:
      payment: billing has no fallback for wallet
      payment:card.last4: fraud needs it, but it may be left out
    Affected, but not broken:
      note: mailer reads it, but would never get it
      payment: mailer would fall back for wallet
    Free to change:
      lines[].count: remove, make optional, change type, allow fractions
      message: remove, change type
      payment:bank.iban: remove, make optional, change type
      payment:bank: change type
      payment:wallet: change type

    If fraud withdraws, the proposal breaks only billing.
    """
}
