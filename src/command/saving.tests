// What --out leaves in a folder, whatever goes wrong.
import server/scenarios { CommandResult, main_host, read_file, run_command, write_file }
import /src/main { saved_pages, with_tool }

const one_page = "--keys 37+x --digits 2 -n 1 -s 1"
const another_page = "--keys 29-x --digits 2 -n 1 -s 1"
const two_pages = "--keys 29+-x/ --digits 2 -n 9 -s 2"
const three_pages = "--keys 37+-x/ --digits 2 -n 20 -s 1"

test "--out saves both pages, and still prints the answers" with scenarios {
  with_tool(() => {
    expect run_command("-s 1 --out week/one") == run_command("-s 1")
    expect read_file("week/one/worksheet.svg") is some(page) and page.contains("Hint:")
    expect read_file("week/one/key.svg") is some(key) and key.contains("Answer key")

    expect run_command("-s 1 --out week/one --no-hints").exit_code == 0
    expect read_file("week/one/worksheet.svg") is some(bare) and not bare.contains("Hint:")
  })
}

test "it says so if the pages can't be saved" with scenarios {
  with_tool(() => {
    write_file("taken", "a file, not a folder")
    outcome = run_command("-s 1 --out taken")
    expect outcome is CommandResult { exit_code: 3, stdout: "", .. }
    expect outcome.stderr.contains("taken")
  })
}

test "if there's no room for the new key, both of the old pages stay" with scenarios {
  with_tool(() => {
    expect run_command("-s 1 --out week").exit_code == 0
    before = saved_pages("week")

    // A worksheet takes about 20 KB, and a key about 36 KB.
    main_host().edit_disk(disk => disk.free_bytes = 25_000)
    outcome = run_command("-s 2 --out week")
    expect outcome.exit_code == 3 and outcome.stderr.contains("key.svg")
    expect saved_pages("week") == before
  })
}

test "whatever fails, the pages that are left are of one sheet, and have their keys"
    with scenarios {
  (old_sheet, new_sheet) =
    each((one_page, another_page), (three_pages, two_pages), (two_pages, three_pages))
  with_tool(() => {
    expect run_command("{new_sheet} --out undisturbed").exit_code == 0
    expect run_command("{old_sheet} --out week").exit_code == 0
    before = saved_pages("week")
    wanted = saved_pages("undisturbed")

    outcome = simulate(() => run_command("{new_sheet} --out week"))
    left = saved_pages("week")
    expect [before, wanted].any(whole => left.all((name, page) => whole.get(name) == page))
    expect left.has("key.svg") and left.all((name, _) => left.has(name.replace("worksheet", "key")))
    if outcome.exit_code == 0 { expect left == wanted }

    // Running it again finishes the job.
    expect run_command("{new_sheet} --out week").exit_code == 0
    expect saved_pages("week") == wanted
  })
}

test "two runs that save to one folder don't mix their pages" with scenarios {
  (first, second) = each((one_page, another_page), (three_pages, two_pages))
  with_tool(() => scenarios.check_concurrent("{first} --out week", "{second} --out week"))
}
