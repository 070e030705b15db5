{
  "title": "Mixed clerk",
  "processes": [
    {
      "result": "Files kept",
      "tasks": [{ "name": "Keep files", "percent": 30, "qualities": { "registry": "ordinary" } }]
    },
    {
      "result": "Hearings recorded",
      "tasks": [{ "name": "Take minutes", "percent": 25, "qualities": { "minutes": "verbatim" } }]
    },
    {
      "result": "Post delivered",
      "tasks": [{ "name": "Carry post", "percent": 45 }]
    }
  ]
}
