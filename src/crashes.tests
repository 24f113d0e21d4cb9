// Runs the whole program on a simulated machine, which can fail at any file operation.
import server/scenarios { power_loss, read_file_bytes, start_command, wait, write_file }
import ./main
import ./plan { Plan }
import ./plan_format

fn rooms_on_the_machine() -> List<Text> {
  plan_format.decode(read_file_bytes("plan.json") else panic("the plan is gone")).rooms
    .map(room => room.name)
}

test "a kill, a power loss or a failing disk leaves a whole plan" with scenarios {
  scenarios.run(main.main, autostart: false, () => {
    write_file("plan.json", plan_format.encode(Plan()))
    var exit_code: Int? = none
    simulate(() => {
      program = start_command("plan.json", has_terminal: true)
      wait(1s)
      program.type_text("r\rStore\rq")
      exit_code = program.wait_for_exit(1m)
    })

    power_loss()
    rooms = rooms_on_the_machine()
    expect rooms == ["Outside", "Store"] or (exit_code != 0 and rooms == ["Outside"])
  })
}
