{
  "title": "Registry clerk",
  "processes": [
    {
      "result": "Files kept",
      "tasks": [
        { "name": "Keep files", "percent": 45, "qualities": { "registry": "ordinary" } },
        { "name": "Copy files", "percent": 10 }
      ]
    },
    { "result": "Post delivered", "tasks": [{ "name": "Carry post", "percent": 45 }] }
  ],
  "disputes": [{ "name": "Copying is post work", "moves": { "Copy files": "Post delivered" } }]
}
