{
  "title": "Court registries",
  "qualities": { "registry": ["ordinary"], "minutes": ["verbatim"] },
  "criteria": [
    { "name": "registry work", "needs": { "registry": "ordinary" } },
    { "name": "court minutes", "needs": { "minutes": "verbatim" } },
    { "name": "clerical work", "combines": ["registry work", "court minutes"] }
  ],
  "grades": [
    { "name": "E3", "requires": {} },
    {
      "name": "E6",
      "case_groups": [
        { "name": "1", "requires": { "clerical work": "1/2" } },
        { "name": "2", "requires": { "registry work": "1/2" } },
        { "name": "3", "requires": { "court minutes": "1/2" } }
      ]
    }
  ]
}
