// A test that says `with projects` gets this disk. The topics' files can't give one to all their
// tests, since those that say `with scenarios` bring their own.
import system { FakeDisk }

with Fs, Disk, FileInfo, FileControl = FakeDisk.new()
