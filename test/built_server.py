# What the scripts share: starting the built server, and calling it as its first fleet manager.
import http.client, json, os, subprocess, time

port = int(os.environ["PORT"])
settings = {"ADMIN_EMAIL": "admin@example.com", "ADMIN_PASSWORD": "a-password"}
headers = {"content-type": "application/json", "origin": os.environ["URL"]}
connection = http.client.HTTPConnection("127.0.0.1", port, timeout=30)


def call(export, /, **arguments):
    connection.request("POST", f"/_calls/{export}", json.dumps(arguments), headers)
    reply = connection.getresponse()
    body = reply.read()
    assert reply.status == 200, (export, reply.status, body)
    if export == "account/sign_in":
        headers["cookie"] = "; ".join(it.split(";")[0] for it in reply.headers.get_all("set-cookie"))
    return json.loads(body)


def sign_in():
    for _ in range(300):
        try:
            return call("account/sign_in", email="admin@example.com", password="a-password")
        except ConnectionRefusedError:
            connection.close()
            time.sleep(0.1)
    raise SystemExit("the server didn't start")


def run(check):
    with open("server.log", "w") as log:
        server = subprocess.Popen([os.environ["PROGRAM"]], env=os.environ | settings, stderr=log, stdout=log)
        try:
            sign_in()
            check()
        finally:
            server.terminate()
            server.wait()
