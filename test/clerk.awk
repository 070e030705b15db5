# Prints a job of 100 tasks of 1%. "Cases" has `cases` of them, with thorough knowledge, and "Post"
# has the rest. Each of `gains` disputes moves one task to "Cases", and each of `losses` to "Post".
# Those that may leave "Cases" lack the knowledge, or they'd give it to "Post".
function process(name, count, plain,   at, qualities) {
  printf "{\"result\": \"%s\", \"tasks\": [", name
  for (at = 0; at < count; at++) {
    qualities = at < plain ? "" : "\"knowledge\": \"thorough\""
    printf "%s{\"name\": \"%s %d\", ", at ? "," : "", name, at
    printf "\"percent\": 1, \"qualities\": {%s}}", qualities
  }
  printf "]}"
}

function disputes(count, from, to,   at) {
  for (at = 0; at < count; at++) {
    printf "%s", named ? "," : ""
    printf "{\"name\": \"D%d\", \"moves\": {\"%s %d\": \"%s\"}}", named++, from, at, to
  }
}

BEGIN {
  printf "{\"title\": \"Clerk\", \"processes\": ["
  process("Cases", cases, losses + 0)
  printf ","
  process("Post", 100 - cases, 100)
  printf "], \"disputes\": ["
  disputes(gains, "Post", "Cases")
  disputes(losses, "Cases", "Post")
  printf "]}"
}
