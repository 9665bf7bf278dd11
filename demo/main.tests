import server/scenarios { CommandResult, run_command, write_file }

const sample: [u8] = embed "sample.c"

test "the demo lists phrases, and answers them" with scenarios {
  scenarios.run(main, autostart: false, () => {
    write_file("sample.c", sample)
    listed = run_command("sample.c").stdout.lines().map(line => line.words().list().join(" "))
    expect listed.has("parseHTTPHeader_v2 parse header")
    expect listed.has("rightIndex right index (then pick a number)")

    expect run_command("sample.c --say length") == CommandResult { stdout: "buf_len\n" }
    expect run_command("sample.c --say index").stdout == "1. rightIndex\n2. writeIndex\n"
    expect run_command("sample.c --say index --at 100").stdout == "1. writeIndex\n2. rightIndex\n"
    expect run_command("sample.c --say banana").stdout == "(no match)\n"
    expect run_command("missing.c").exit_code == 1
  })
}
