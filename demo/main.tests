import server/scenarios { CommandResult, run_command, write_file }

const sample: [u8] = embed "sample.c"

test "the demo lists phrases, and answers them" with scenarios {
  scenarios.run(main, autostart: false, () => {
    write_file("sample.c", sample)
    listed = run_command("sample.c").stdout.lines().map(line => line.words().list().join(" "))
    expect listed.has("parseHTTPHeader_v2 parse header")
    expect listed.has("rightIndex right index (then pick a number)")

    expect run_command("sample.c --say length") == CommandResult { stdout: "buf_len\n" }
    expect run_command("sample.c --say index").stdout == "1. rightIndex\n2. writeIndex\n"
    expect run_command("sample.c --say index --at 100").stdout == "1. writeIndex\n2. rightIndex\n"
    expect run_command("sample.c --say banana").stdout == "(no match)\n"
    expect run_command("missing.c").exit_code == 1
  })
}

test "the demo prefers the first file if it's asked to" with scenarios {
  scenarios.run(main, autostart: false, () => {
    write_file("a.c", "parse_header(x)")
    write_file("b.c", "parse_body(y)")
    expect run_command("a.c b.c --say parse").stdout == "1. parse_header\n2. parse_body\n"
    expect run_command("a.c b.c --say parse --prefer-file").stdout == "parse_header\n"
    expect run_command("b.c a.c --say parse --prefer-file").stdout == "parse_body\n"
  })
}
