{
  "title": "Housing benefit officer",
  "jobholder": { "name": "Erika Mustermann", "salary": 3650.00 },
  "processes": [
    {
      "result": "Applications decided",
      "tasks": [
        { "name": "Check documents", "percent": 12, "qualities": { "knowledge": "thorough" } },
        { "name": "Calculate benefit", "percent": 20, "qualities": { "knowledge": "varied" } },
        {
          "name": "Decide hardship cases",
          "percent": 3,
          "qualities": { "knowledge": "varied", "judgment": "independent" }
        }
      ]
    },
    {
      "result": "Objections answered",
      "tasks": [
        {
          "name": "Draft rulings",
          "percent": 7.5,
          "qualities": { "knowledge": "comprehensive", "judgment": "independent" }
        }
      ]
    },
    {
      "result": "Citizens advised",
      "tasks": [
        { "name": "Advise applicants", "percent": 10, "qualities": { "knowledge": "varied" } },
        { "name": "Answer general questions", "percent": 25, "qualities": { "knowledge": "thorough" } }
      ]
    },
    {
      "result": "Files archived",
      "tasks": [{ "name": "Scan and file", "percent": 22.5 }]
    }
  ],
  "disputes": [
    {
      "name": "Hardship cases are separate",
      "new_results": ["Hardship cases decided"],
      "moves": { "Decide hardship cases": "Hardship cases decided" }
    },
    {
      "name": "Advice is part of an application",
      "moves": { "Advise applicants": "Applications decided" }
    },
    {
      "name": "Checking is part of filing",
      "moves": { "Check documents": "Files archived" }
    }
  ]
}
