import ./samples { grades_json, job_json, job_of, read_job }

test "it says why a quality didn't count" {
  expect explain(job_of([(100, `"judgment": "independent"`)])).contains("""
    P0: 100.00%
        - T0 (100.00%, judgment: independent)
        misses independent work, which builds on varied knowledge
        meets no criterion
    """)
}

test "it says when no grade is reached" {
  strict = grades_json.replace(`"requires": {}`, `"requires": {"thorough knowledge": "4/5"}`)
  expect explain(Job.from_json(Scheme.from_json(strict), job_json))
    .starts_with("Housing benefit officer: no grade\n")
}

test "a name can't forge a line" {
  job = read_job(job_json.replace("Housing benefit officer", `Clerk: E12\nBürgerbüro`))
  expect explain(job).starts_with("Clerk: E12\u{FFFD}Bürgerbüro: E8\n")
}

test "it tells what disputes do together from what they do alone" {
  job = job_of(
    [(40, `"knowledge": "thorough"`), (5, ""), (5, ""), (50, "")],
    [
      jobs.Dispute { name: "A", moves: Map.of_pairs([("T1", "P0")]) },
      jobs.Dispute { name: "B", moves: Map.of_pairs([("T2", "P0")]) },
    ],
  )

  expect explain(job).ends_with("""
    Disputed groupings
      "A" and "B" together give E5
        thorough knowledge goes from 40.00% to 50.00%
      "A" alone leaves the grade as it is
      "B" alone leaves the grade as it is

    """)
}
