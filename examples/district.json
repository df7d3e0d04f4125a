{
  "areas": [
    {
      "name": "Military camp",
      "outline": [
        [0, 0], [400.5, 35.25], [800, 0], [860, 310.75], [800, 700],
        [400, 420], [0, 700], [-45.5, 350]
      ],
      "floor": 1400,
      "ceiling": 2100
    },
    {
      "name": "Market",
      "outline": [[1000.4, 100], [1180, 100], [1220, 160], [1180, 220.6], [1000.4, 220.6]],
      "floor": 1400,
      "ceiling": 1849.5,
      "hours": ["06:00-13:00", "17:00-21:00"]
    }
  ],
  "corridors": [
    {
      "name": "Clinic approach",
      "route": [[400, 520], [400, 1500], [2000, 4000]],
      "width": 60,
      "floor": 1700,
      "ceiling": 1900
    }
  ]
}
