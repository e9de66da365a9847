{
  "writes": [
    {"least": "staff", "method": "POST", "path": "/people", "body": {"name": "Al", "email": "al@example.com", "role": "staff"}},
    {"least": "staff", "method": "PATCH", "path": "/people/2", "body": {"role": "staff", "active": true, "name": "Susan"}},
    {"least": "staff", "method": "POST", "path": "/people/3/token", "body": {}},
    {"least": "staff", "method": "POST", "path": "/people/import", "body": {"people": [{"name": "Di", "email": "di@example.com"}]}},
    {"least": "staff", "method": "POST", "path": "/lists", "body": {"name": "late", "owner_id": 1}},
    {"least": "staff", "method": "PUT", "path": "/lists/news/definition", "body": {"definition": {"people": []}, "version": 1}},
    {"least": "staff", "method": "PUT", "path": "/lists/news/owner", "body": {"owner_id": 1}},
    {"least": "member", "method": "PUT", "path": "/lists/news/opt-out", "body": {}},
    {"least": "member", "method": "DELETE", "path": "/lists/news/opt-out", "body": {}},
    {"least": "sender", "method": "POST", "path": "/audiences", "body": {"message": "Bye", "to": {"people": [3]}}}
  ],
  "reads": [
    {"least": "staff", "method": "POST", "path": "/people/import/preview", "body": {"people": []}},
    {"least": "staff", "method": "POST", "path": "/lists/news/preview", "body": {"definition": {"people": []}}},
    {"least": "member", "method": "GET", "path": "/me", "body": {}},
    {"least": "member", "method": "GET", "path": "/me/opt-outs", "body": {}},
    {"least": "member", "method": "GET", "path": "/lists", "body": {}},
    {"least": "sender", "method": "GET", "path": "/people", "body": {}},
    {"least": "sender", "method": "GET", "path": "/lists/news", "body": {}},
    {"least": "sender", "method": "GET", "path": "/lists/news/recipients", "body": {}},
    {"least": "sender", "method": "GET", "path": "/lists/news/why/3", "body": {}},
    {"least": "sender", "method": "GET", "path": "/audiences", "body": {}},
    {"least": "sender", "method": "GET", "path": "/audiences/1", "body": {}},
    {"least": "sender", "method": "GET", "path": "/audiences/1/recipients", "body": {}},
    {"least": "sender", "method": "GET", "path": "/audiences/1/why/3", "body": {}}
  ]
}
