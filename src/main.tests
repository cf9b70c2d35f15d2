// These tests run the real main on a simulated machine.
import server/scenarios { run_command }

test "the table seats three to six" with scenarios {
  scenarios.run(main, autostart: false, () => {
    expect run_command("--suspects {each(3, 6)}").exit_code == 0
    expect run_command("--suspects {each(2, 7)}").exit_code == 2
  })
}
