{
  "title": "Court registries",
  "qualities": { "registry": ["ordinary", "difficult"] },
  "criteria": [{ "name": "registry work", "needs": { "registry": "ordinary" } }],
  "grades": [
    { "name": "E3", "requires": {} },
    { "name": "E6", "requires": { "registry work": "1/2" } }
  ]
}
