{
  "title": "Criminal registry clerk",
  "processes": [
    {
      "result": "Costs fixed",
      "tasks": [
        { "name": "Fix costs", "percent": 5, "qualities": { "registry": "difficult" } },
        { "name": "Send bills", "percent": 15, "qualities": { "registry": "ordinary" } }
      ]
    },
    {
      "result": "Hearings recorded",
      "tasks": [
        {
          "name": "Take minutes",
          "percent": 65,
          "qualities": { "registry": "ordinary", "minutes": "verbatim" }
        },
        { "name": "Pay witnesses", "percent": 15, "qualities": { "registry": "ordinary" } }
      ]
    }
  ],
  "disputes": [
    {
      "name": "Billing is separate",
      "new_results": ["Bills sent"],
      "moves": { "Send bills": "Bills sent" }
    },
    { "name": "Witness pay is a cost", "moves": { "Pay witnesses": "Costs fixed" } }
  ]
}
