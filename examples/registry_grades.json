{
  "title": "Court registries",
  "qualities": { "registry": ["ordinary", "difficult"], "minutes": ["verbatim"] },
  "criteria": [
    { "name": "registry work", "needs": { "registry": "ordinary" } },
    { "name": "difficult work", "needs": { "registry": "difficult" } },
    { "name": "court minutes", "needs": { "minutes": "verbatim" } }
  ],
  "grades": [
    { "name": "E3", "requires": {} },
    {
      "name": "E6",
      "case_groups": [
        { "name": "4", "requires": { "registry work": "1/2" } },
        {
          "name": "2",
          "builds_on": ["E6/4"],
          "requires": { "difficult work": "1/5" },
          "allowance": "registry allowance"
        },
        { "name": "3", "requires": { "court minutes": "1/2" } }
      ]
    },
    { "name": "E8", "requires": { "difficult work": "1/3" } }
  ]
}
