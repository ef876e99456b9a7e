import file_details
import system { FakeDisk }

fn disk_with_sagas() -> FakeDisk {
  var disk = FakeDisk.new()
  disk.write_file("sagas/.concord/sheets/1", "")
  disk.write_file("sagas/egla/.concord/sheets/1", "")
  disk
}

with Fs, Disk, FileInfo, FileControl = disk_with_sagas()

test "a folder that can't be entered is passed over" {
  file_details.chmod("sagas/egla", each(0, 0o400))
  check_inside("sagas")
}

test "a folder above is checked, though it can be entered but not listed" {
  file_details.chmod("sagas", 0o300)
  _ = hold_above("sagas/egla")
  Fs.write_file("sagas/.concord/pending/0", "")
  expect hold_above("sagas/egla") fails Unfinished { folder: "/here/sagas" }
}

test "a folder inside is checked, though it can be entered but not listed" {
  file_details.chmod("sagas/egla", 0o300)
  check_inside("sagas")
  Fs.write_file("sagas/egla/.concord/pending/0", "")
  expect check_inside("sagas") fails Unfinished { folder: "/here/sagas/egla" }
}

test "it's a failure if another corpus's records can't be searched" {
  file_details.chmod("sagas/.concord", 0)
  file_details.chmod("sagas/egla/.concord", 0)
  expect hold_above("sagas/egla") fails io.Error { reason: :denied, .. }
  expect check_inside("sagas") fails io.Error { reason: :denied, .. }
}
