# What the scripts share. It has no #! line, so it isn't run by itself.
import contextlib, json, os, secrets, subprocess, time, urllib.error, urllib.request

PORT, TOKEN = int(os.environ["PORT"]), secrets.token_hex(16)
DATABASE_URL = os.environ["DATABASE_URL"]
PSQL = ["psql", "-qAtv", "ON_ERROR_STOP=1", DATABASE_URL]


# Sends a request to one copy of the server, as the admin unless it's given a token. Returns the
# reply's status and JSON.
def send(method, path, body=None, copy=0, token=TOKEN, headers={}):
    request = urllib.request.Request(
        f"http://127.0.0.1:{PORT + copy}{path}",
        method=method,
        data=None if body is None else json.dumps(body).encode(),
        headers={"authorization": f"Bearer {token}", "content-type": "application/json", **headers},
    )
    try:
        reply = urllib.request.urlopen(request, timeout=60)
    except urllib.error.HTTPError as refusal:
        reply = refusal
    return reply.status, json.loads(reply.read() or "null")


# Like `send`, for a request that has to get this status, and may have to get it `within` so many
# seconds. Returns the JSON, and prints how long it took if that was long enough to notice.
def call(method, path, body=None, status=200, within=None, **options):
    started = time.monotonic()
    got, reply = send(method, path, body, **options)
    took = time.monotonic() - started
    if took > 0.1:
        print(f"{took:6.2f} s  {method} {path}", flush=True)
    assert got == status, (method, path, got, str(reply)[:300])
    assert within is None or took < within, f"{method} {path} took over {within} s"
    return reply


def having(attribute, *values):
    return {"having": {"attribute": attribute, "values": values}}


def union(names):
    return {"union": [{"list": name} for name in names]}


# The admin owns it.
def add_list(name, definition, **options):
    call("POST", "/lists", {"name": name, "owner_id": 1, "definition": definition}, 201, **options)


def freeze(to, status=201, **options):
    return call("POST", "/audiences", {"message": "Hello", "to": to}, status, **options)


# Returns their id and their token. Their address is their name, at example.com.
def add_user(name, role):
    id = call("POST", "/people", {"name": name, "email": f"{name}@example.com", "role": role}, 201)["id"]
    return id, call("POST", f"/people/{id}/token", status=201)["token"]


def sql(statement):
    return subprocess.run(PSQL, input=statement, text=True, check=True, stdout=subprocess.PIPE).stdout.strip()


# Adds members, so that the ids go from 1 to `count`.
def add_people(count):
    sql(f"""
        insert into person (name, email, role)
        select 'Person ' || n, 'p' || n || '@example.com', 'member' from generate_series(2, {count}) n""")


# An import that switches off these of the people whom `add_people` added.
def leavers(ids):
    return {"people": [{"email": f"p{id}@example.com", "name": f"Person {id}", "active": False} for id in ids]}


def wait_until(is_ready, what):
    for _ in range(300):
        if is_ready():
            return
        time.sleep(0.1)
    raise SystemExit(f"gave up waiting for {what}")


def is_up(port):
    try:
        return urllib.request.urlopen(f"http://127.0.0.1:{port}/healthz").status == 200
    except OSError:
        return False


# From now on, `sql` and any server that's started use new, empty tables, in a schema of this name.
def use_new_schema(name):
    sql(f"create schema {name}")
    os.environ["PGOPTIONS"] = f"-c search_path={name}"
    os.environ["DATABASE_URL"] = f"{DATABASE_URL}{'&' if '?' in DATABASE_URL else '?'}schema={name}"


# Runs copies of the built server, on PORT and the ports after it.
@contextlib.contextmanager
def serving(copies=1):
    ports = range(PORT, PORT + copies)
    servers = [
        subprocess.Popen([os.environ["PROGRAM"]], env={**os.environ, "ADMIN_TOKEN": TOKEN, "PORT": str(port)})
        for port in ports
    ]
    try:
        wait_until(lambda: all(map(is_up, ports)), "the server to start")
        yield
    finally:
        for server in servers:
            server.terminate()
            server.wait()
