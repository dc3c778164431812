// The mixer's C++20 interface. It adds ownership, exceptions and a lock to the C functions in
// mixer.h, which documents each call.
#pragma once

#include <chrono>
#include <cstdint>
#include <mutex>
#include <optional>
#include <span>
#include <stdexcept>
#include <string>
#include <utility>

// The C types are otherwise hidden, and GCC warns about any class that holds one.
#ifndef STET_HIDES_NOTHING
#define STET_HIDES_NOTHING
#endif
#include "mixer.h"

namespace meeting {

using Id = std::uint64_t;
using Time = std::chrono::steady_clock::time_point;
using Samples = std::span<const std::int16_t>;
using Options = mixer_Options;
using Mix = mixer_Mix;
using Notice = mixer_Notice;

inline Options default_options() { return mixer_default_options(); }
inline Samples samples(const Mix& mix) { return {mix.samples.data, mix.samples.size}; }
inline bool took_floor(const Notice& notice) { return notice.change == mixer_Change_took_floor; }

// Owns one frame's mixes and notices. It may outlive its Mixer, or move to another thread.
class Frame {
 public:
  Frame(Frame&& other) noexcept : frame_(std::exchange(other.frame_, {})) {}
  Frame& operator=(Frame&& other) noexcept {
    std::swap(frame_, other.frame_);
    return *this;
  }
  ~Frame() {
    if (frame_.is_some) mixer_drop_Frame(&frame_.value);
  }

  std::span<const Mix> mixes() const { return {frame_.value.mixes.data, frame_.value.mixes.size}; }
  std::span<const Id> speakers() const {
    return {frame_.value.speakers.data, frame_.value.speakers.size};
  }
  std::span<const Notice> notices() const {
    return {frame_.value.notices.data, frame_.value.notices.size};
  }

 private:
  friend class Mixer;
  explicit Frame(mixer_FrameOrNone frame) : frame_(frame) {}

  mixer_FrameOrNone frame_;
};

// One meeting, which any thread may call. A bad option or id throws std::invalid_argument, and
// changes nothing.
class Mixer {
 public:
  Mixer(const Options& options, Time now) {
    auto result = mixer_Mixer_new(&options, micros(now));
    if (result.kind == mixer_MixerOrBadOption_failed) {
      mixer_Text text = mixer_BadOption_message(result.failed);
      std::string message(text.data, text.size);
      mixer_drop_Text(&text);
      throw std::invalid_argument(message);
    }
    mixer_ = result.ok;
  }
  ~Mixer() { mixer_drop_Mixer(&mixer_); }

  void join(Id id) { change(mixer_Mixer_join, id); }
  void leave(Id id) { change(mixer_Mixer_leave, id); }
  void mute(Id id) { change(mixer_Mixer_mute, id); }
  void unmute(Id id) { change(mixer_Mixer_unmute, id); }
  void set_chair(Id id, bool is_chair) { change(mixer_Mixer_set_chair, id, is_chair); }

  // Returns how many of this participant's oldest samples were dropped to make room.
  [[nodiscard]] std::int64_t push(Id id, Samples input) {
    std::lock_guard lock(mutex_);
    auto result = mixer_Mixer_push(&mixer_, id, {input.data(), input.size()});
    if (result.kind == mixer_IntOrRosterError_failed) refuse(id, result.failed);
    return result.ok;
  }

  Time ready_at() const {
    std::lock_guard lock(mutex_);
    return Time(std::chrono::microseconds(mixer_Mixer_ready_at(&mixer_)));
  }

  // Frames aren't numbered, so pull and send them from one thread at a time to keep them in order.
  [[nodiscard]] std::optional<Frame> pull(Time now) {
    std::lock_guard lock(mutex_);
    auto result = mixer_Mixer_pull(&mixer_, micros(now));
    if (!result.is_some) return std::nullopt;
    return Frame(result);
  }

 private:
  static mixer_Duration micros(Time time) {
    return std::chrono::floor<std::chrono::microseconds>(time.time_since_epoch()).count();
  }

  [[noreturn]] static void refuse(Id id, mixer_RosterError error) {
    auto reason = error == mixer_RosterError_not_joined ? " hasn't joined" : " has already joined";
    throw std::invalid_argument("participant " + std::to_string(id) + reason);
  }

  template <typename... Args>
  void change(mixer_NothingOrRosterError (*call)(mixer_Mixer*, Id, Args...), Id id, Args... args) {
    std::lock_guard lock(mutex_);
    auto result = call(&mixer_, id, args...);
    if (result.kind == mixer_NothingOrRosterError_failed) refuse(id, result.failed);
  }

  mutable std::mutex mutex_;
  mixer_Mixer mixer_;
};

}  // namespace meeting
