# Prints a job of 100 tasks of 1%. "Cases" has `cases` of them, with thorough knowledge, and "Post"
# has the rest. Each of `gains` disputes moves one task to "Cases", and each of `losses` to "Post".
function process(name, count, qualities,   at) {
  printf "{\"result\": \"%s\", \"tasks\": [", name
  for (at = 0; at < count; at++) {
    printf "%s{\"name\": \"%s %d\", ", at ? "," : "", name, at
    printf "\"percent\": 1, \"qualities\": {%s}}", qualities
  }
  printf "]}"
}

function disputes(count, from, to,   at) {
  for (at = 0; at < count; at++) {
    printf "%s", named ? "," : ""
    printf "{\"name\": \"D%d\", \"moves\": {\"%s %d\": \"%s\"}}", named++, from, at, to
  }
}

BEGIN {
  printf "{\"title\": \"Clerk\", \"processes\": ["
  process("Cases", cases, "\"knowledge\": \"thorough\"")
  printf ","
  process("Post", 100 - cases, "")
  printf "], \"disputes\": ["
  disputes(gains, "Post", "Cases")
  disputes(losses, "Cases", "Post")
  printf "]}"
}
