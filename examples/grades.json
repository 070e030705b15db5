{
  "title": "General administration (simplified from TV-L, part I)",
  "qualities": {
    "knowledge": ["thorough", "varied", "comprehensive"],
    "judgment": ["independent"],
    "responsibility": ["special", "exceptional"],
    "significance": ["special"]
  },
  "criteria": [
    { "name": "thorough knowledge", "needs": { "knowledge": "thorough" } },
    { "name": "varied knowledge", "needs": { "knowledge": "varied" } },
    {
      "name": "independent work",
      "builds_on": ["varied knowledge"],
      "needs": { "judgment": "independent" }
    },
    {
      "name": "comprehensive knowledge",
      "builds_on": ["independent work"],
      "needs": { "knowledge": "comprehensive" }
    },
    {
      "name": "special responsibility",
      "builds_on": ["comprehensive knowledge"],
      "needs": { "responsibility": "special" }
    },
    {
      "name": "special significance",
      "builds_on": ["special responsibility"],
      "needs": { "significance": "special" }
    },
    {
      "name": "exceptional responsibility",
      "builds_on": ["special significance"],
      "needs": { "responsibility": "exceptional" }
    }
  ],
  "grades": [
    { "name": "E3", "requires": {} },
    { "name": "E5", "requires": { "thorough knowledge": "1/2" } },
    { "name": "E6", "requires": { "varied knowledge": "1/2" } },
    { "name": "E8", "requires": { "independent work": "1/3" } },
    { "name": "E9a", "requires": { "independent work": "1/2" } },
    { "name": "E9b", "requires": { "comprehensive knowledge": "1/2" } },
    { "name": "E10", "requires": { "special responsibility": "1/2", "special significance": "1/3" } },
    { "name": "E11", "requires": { "special significance": "1/2" } },
    { "name": "E12", "requires": { "exceptional responsibility": "1/2" } }
  ]
}
