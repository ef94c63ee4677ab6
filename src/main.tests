import server/scenarios { start_command }
import ./tests/scenes { with_server }

// test/serve.py tests that it leaves the data alone.
test "a token in both settings stops it from starting, and isn't printed" with scenarios {
  with_server(() => {
    token = "mail-token-0123456789"
    staff = "STAFF_TOKENS=sam:sam-token-0123456789,kim:{token}"
    second = start_command("DATA=other PORT=8091 {staff}")
    expect second.wait_for_exit(10s) == 2
    expect second.stderr().contains("APP_TOKENS") and second.stderr().contains("STAFF_TOKENS")
    expect not (second.stdout() + second.stderr()).contains(token)
  })
}
