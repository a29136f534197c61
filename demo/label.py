#!/usr/bin/env python3
"""label.py PORT ID WIDTH HEIGHT KEY

Plays a shelf label for a server on this machine, and draws its screen in the terminal.
It's written from PROTOCOL.md.
"""
import hashlib
import hmac
import socket
import struct
import sys
import time

WAKE, PIECE, SHOW, SLEEP, CLEAN = range(1, 6)


def fingerprint(pixels):
    return hashlib.sha256(pixels).digest()[:8]


class Label:
    def __init__(self, port, number, width, height, key, room=4):
        self.number, self.width, self.height, self.key, self.room = number, width, height, key, room
        self.columns = (width + 7) // 8
        self.screen = bytes(self.columns * height)
        self.waking = self.ghosts = 0
        self.start_transfer(bytes(8))
        self.socket = socket.socket(socket.AF_INET, socket.SOCK_DGRAM)
        self.socket.connect(("127.0.0.1", port))

    def start_transfer(self, transfer):
        self.transfer, self.pieces, self.first_missing = transfer, {}, 0

    def tag(self, message):
        return hmac.digest(self.key, message, "sha256")[:8]

    def send_wake(self):
        self.waking += 1
        later = sum(1 << n for n in range(16) if self.first_missing + 1 + n in self.pieces)
        packet = struct.pack(
            ">BIIHH8s8sHHBHB", WAKE, self.number, self.waking, self.width, self.height,
            fingerprint(self.screen), self.transfer, self.first_missing, later, self.room,
            3000, self.ghosts)
        self.wake_tag = self.tag(packet)
        self.socket.send(packet + self.wake_tag)

    def listen(self, seconds):
        """Obeys the replies to the latest WAKE, and returns them without their tags."""
        replies = []
        while len(replies) < self.room and all(reply[0] == PIECE for reply in replies):
            self.socket.settimeout(0.002 if replies else seconds)
            try:
                packet = self.socket.recv(256)
            except (TimeoutError, ConnectionRefusedError):
                break
            if hmac.compare_digest(packet[-8:], self.tag(packet[:-8] + self.wake_tag)):
                self.obey(packet[:-8])
                replies.append(packet[:-8])
        return replies

    def obey(self, reply):
        if reply[0] == PIECE:
            transfer, index = struct.unpack_from(">x8sH", reply)
            if transfer != self.transfer:
                self.start_transfer(transfer)
            self.pieces[index] = reply[11:]
            while self.first_missing in self.pieces:
                self.first_missing += 1
        elif reply[0] == SHOW:
            transfer, wanted, is_patch, is_full_refresh = struct.unpack(">x8s8sBB", reply)
            body = b"".join(self.pieces[index] for index in range(self.first_missing))
            self.start_transfer(bytes(8))
            if fingerprint(body) != transfer:
                return
            pixels = self.patched(body) if is_patch else body
            if fingerprint(pixels) == wanted:
                self.screen = pixels
                self.ghosts = 0 if is_full_refresh else self.ghosts + 1
        elif reply[0] == CLEAN:
            self.ghosts = 0

    def patched(self, patch):
        pixels, at = bytearray(self.screen), 0
        while at < len(patch):
            left, top, width, height = struct.unpack_from(">4H", patch, at)
            at += 8
            for row in range(top, top + height):
                start = row * self.columns + left
                pixels[start:start + width] = patch[at:at + width]
                at += width
        return bytes(pixels)

    def draw(self):
        for y in range(0, self.height, 8):
            row = self.screen[y * self.columns:]
            print("".join(".#"[row[x // 8] >> (7 - x % 8) & 1] for x in range(0, self.width, 4)))


def main():
    if len(sys.argv) != 6:
        sys.exit(__doc__)
    label = Label(*map(int, sys.argv[1:5]), bytes.fromhex(sys.argv[5]))
    label.waking = int(time.time())  # A real label saves its count. This one wakes once a second.
    while True:
        time.sleep(1)
        label.send_wake()
        replies = label.listen(1)
        kind = replies[0][0] if replies else None
        if kind == PIECE:
            print(f"has {len(label.pieces)} pieces")
        elif kind == SHOW:
            label.draw()
        elif kind == SLEEP:
            (seconds,) = struct.unpack(">xH", replies[0])
            print(f"sleeping for {seconds} s")
            time.sleep(seconds - 1)
        else:
            print("cleaned" if kind == CLEAN else "no reply")


if __name__ == "__main__":
    main()
