{
  "version": 1,
  "fields": ["nimi", "olek"],
  "upgrades": [
    {
      "version": 2,
      "steps": [
        {"step": "rename", "field": "nimi", "to": "name"},
        {"step": "rename", "field": "olek", "to": "status"},
        {"step": "add", "field": "email"},
        {"step": "default", "field": "country", "value": "EE"}
      ]
    },
    {
      "version": 3,
      "steps": [
        {"step": "split", "field": "name", "into": ["first_name", "last_name"], "separator": " "},
        {"step": "remap", "field": "status", "values": [["A", "active"], ["L", "closed"]]}
      ]
    }
  ]
}
