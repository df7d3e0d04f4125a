{
  "flights": [
    {
      "name": "Plasma",
      "depart": "08:00",
      "margin": 20,
      "waypoints": [[400, 1500, 1800, 0], [2000, 4000, 1800, 120]]
    },
    {
      "name": "Blood 1",
      "depart": "12:30",
      "waypoints": [[1100, 900, 1800, 0], [1100, 400, 1800, 20], [1100, -500, 1800, 56]]
    }
  ]
}
